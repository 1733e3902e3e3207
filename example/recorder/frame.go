package recorder

const magic = 0xFD01

type Sample struct {
	Channel uint8
	Value   uint16
}

type Frame struct {
	Version     uint8
	Time        uint32
	Pitch, Roll uint16 // since version 2
	Samples     []Sample
}

func EncodeFrame(w *Writer, f *Frame) error {
	if len(f.Samples) > 255 {
		return ErrTooMany
	}
	w.U16(magic)
	w.Bits(uint64(f.Version), 4)
	w.U32(f.Time)
	if f.Version >= 2 {
		w.U16(f.Pitch)
		w.U16(f.Roll)
	}
	w.U8(uint8(len(f.Samples)))
	for _, sample := range f.Samples {
		w.Bits(uint64(sample.Channel), 4)
		w.Bits(uint64(sample.Value), 12)
	}
	return nil
}

// DecodeFrame has Pitch and Roll the wrong way round.
func DecodeFrame(r *Reader) (*Frame, error) {
	if r.U16() != magic {
		return nil, ErrMagic
	}
	f := &Frame{Version: uint8(r.Bits(4)), Time: r.U32()}
	if f.Version > 1 {
		f.Roll = r.U16()
		f.Pitch = r.U16()
	}
	f.Samples = make([]Sample, r.U8())
	for i := range f.Samples {
		f.Samples[i].Channel = uint8(r.Bits(4))
		f.Samples[i].Value = uint16(r.Bits(12))
	}
	return f, r.err
}
