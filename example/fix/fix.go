package fix

type Fix struct {
	Version     uint8
	Height      uint16
	Pitch, Roll uint16 // since version 2
}

func Encode(w *Writer, f *Fix) {
	w.U8(f.Version)
	w.U16(f.Height)
	if f.Version >= 2 {
		w.U16(f.Pitch)
		w.U16(f.Roll)
	}
}

func Decode(r *Reader, f *Fix) {
	f.Version = r.U8()
	f.Height = r.U16()
	if f.Version >= 2 {
		f.Roll = r.U16()
		f.Pitch = r.U16()
	}
}
