// Package fix is the example in README.md.
package fix

type Writer struct{ buf []byte }

func (w *Writer) U8(value uint8)   { w.buf = append(w.buf, value) }
func (w *Writer) U16(value uint16) { w.buf = append(w.buf, byte(value>>8), byte(value)) }

type Reader struct{ buf []byte }

func (r *Reader) U8() uint8 {
	value := r.buf[0]
	r.buf = r.buf[1:]
	return value
}

func (r *Reader) U16() uint16 { return uint16(r.U8())<<8 | uint16(r.U8()) }
