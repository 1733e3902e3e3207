"""What the scripts that compare the command with Go share. It isn't a script itself."""
import os
import subprocess


def save(path, text):
    with open(path, "w") as file:
        file.write(text)


def run_both(files, table):
    """Saves a Go program and its table. Returns what the program prints, and the command's run on it."""
    os.mkdir("p")
    for name, text in files.items():
        save(f"p/{name}", text)
    save("p/go.mod", "module p\ngo 1.23\n")
    save("table", table)
    real = subprocess.run(["go", "run", "-gcflags=-N -l", "."], cwd="p", stdout=subprocess.PIPE, text=True, check=True)
    said = subprocess.run([os.environ["PROGRAM"], "table", "p"], stdout=subprocess.PIPE, text=True)
    return real.stdout, said
