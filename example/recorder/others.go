package recorder

type Flight struct {
	Number uint16
	Tail   string
}

// These two agree.

func (f Flight) Marshal() []byte {
	var w Writer
	w.U16(f.Number)
	w.U8(uint8(len(f.Tail)))
	w.Raw([]byte(f.Tail))
	return w.buf
}

func (f *Flight) Unmarshal(data []byte) error {
	r := Reader{buf: data}
	f.Number = r.U16()
	f.Tail = string(r.Raw(int(r.U8())))
	return r.err
}

type Engine struct {
	Speed, Heat uint16
	Fuel        uint32
	Oil         uint8
}

// These two differ in a byte order, a width and a missing field.

func EncodeEngine(w *Writer, e Engine) {
	w.U16LE(e.Speed)
	w.U32(e.Fuel)
	w.U8(e.Oil)
	w.U16(e.Heat)
}

func DecodeEngine(r *Reader) Engine {
	return Engine{Speed: r.U16(), Fuel: uint32(r.U16()), Heat: r.U16()}
}

type Event struct {
	Code, Detail uint8
}

// These two may well agree, but their layout depends on the record, which can't be interpreted.

func EncodeEvent(w *Writer, e Event) {
	w.U8(e.Code)
	if e.Code > 127 {
		w.U8(e.Detail)
	}
}

func DecodeEvent(r *Reader, e *Event) {
	if e.Code = r.U8(); e.Code > 127 {
		e.Detail = r.U8()
	}
}
