#!/usr/bin/env python3
"""Runs the command on a record of 4,096 parameters, some of them checked, with one swap near its end."""
import os
import subprocess

FIELDS = 4096
names = [f"P{number}" for number in range(FIELDS)]
swapped = names[:-3] + [names[-1], names[-2], names[-3]]
check = lambda at, name: f"if f.{name} > 4000 {{ panic(0) }}\n" * (at % 8 == 0)

os.mkdir("p")
with open("p/a.go", "w") as file:
    file.write(f"""package p
type S struct{{}}
func (s *S) Put(v uint16) {{}}
func (s *S) Get() uint16 {{ return 0 }}
type F struct {{ {", ".join(names)} uint16 }}
""")
    file.write("func Encode(s *S, f *F) {\n")
    file.writelines(f"{check(at, name)}s.Put(f.{name})\n" for at, name in enumerate(names))
    file.write("}\nfunc Decode(s *S, f *F) {\n")
    file.writelines(f"f.{name} = s.Get()\n{check(at, name)}" for at, name in enumerate(swapped))
    file.write("}\n")
with open("table", "w") as file:
    file.write("versions 1 2 3\nwrite S.Put 12 big\nread S.Get 12 big\npair Encode Decode\n")

run = subprocess.run([os.environ["PROGRAM"], "table", "p"], stdout=subprocess.PIPE, text=True)
assert run.returncode == 1, run.returncode
assert run.stdout.count(f"the first difference is at bit {12 * (FIELDS - 3)}: swapped") == 3
assert run.stdout.count("  swapped") == 6

# The same as flags, 32 to a word.
words = lambda order: [list(enumerate(order[at:at + 32])) for at in range(0, FIELDS, 32)]
with open("p/a.go", "w") as file:
    file.write(f"""package p
type S struct{{}}
func (s *S) Put(v uint32) {{}}
func (s *S) Get() uint32 {{ return 0 }}
type F struct {{ {", ".join(names)} bool }}
""")
    file.write("func Encode(s *S, f *F) {\nvar v uint32\n")
    for word in words(names):
        file.write("v = 0\n" + "".join(f"if f.{name} {{ v |= 1 << {at} }}\n" for at, name in word) + "s.Put(v)\n")
    file.write("}\nfunc Decode(s *S, f *F) {\nvar v uint32\n")
    for word in words(swapped):
        file.write("v = s.Get()\n" + "".join(f"f.{name} = v >> {at} & 1 != 0\n" for at, name in word))
    file.write("}\n")
with open("table", "w") as file:
    file.write("versions 1\nwrite S.Put 32 little\nread S.Get 32 little\npair Encode Decode\n")

run = subprocess.run([os.environ["PROGRAM"], "table", "p"], stdout=subprocess.PIPE, text=True)
assert run.returncode == 1, run.returncode
assert f"the first difference is at bit {FIELDS - 3}: swapped" in run.stdout
assert run.stdout.count("  swapped") == 2

# The same with each one padded to a byte, in a group whose rounds are too many to run.
with open("p/a.go", "w") as file:
    file.write(f"""package p
type S struct{{}}
func (s *S) Put(v uint16) {{}}
func (s *S) Get() uint16 {{ return 0 }}
func (s *S) Pad() {{}}
func (s *S) Skip() {{}}
type Item struct {{ {", ".join(names)} uint16 }}
type F struct {{ Items [100000]Item }}
""")
    file.write("func Encode(s *S, f *F) {\nfor i := range f.Items {\n")
    file.writelines(f"s.Put(f.Items[i].{name}); s.Pad()\n" for name in names)
    file.write("}\n}\nfunc Decode(s *S, f *F) {\nfor i := range f.Items {\n")
    file.writelines(f"f.Items[i].{name} = s.Get(); s.Skip()\n" for name in names)
    file.write("}\n}\n")
with open("table", "w") as file:
    file.write("versions 1\nwrite S.Put 12 big\nread S.Get 12 big\npair Encode Decode\n")
    file.write("write S.Pad align:8\nread S.Skip align:8\n")

run = subprocess.run([os.environ["PROGRAM"], "table", "p"], stdout=subprocess.PIPE, text=True)
assert run.returncode == 0, run.returncode
assert f"the layouts match, and are {100000 * FIELDS * 16} bits long" in run.stdout
