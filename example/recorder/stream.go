// Package recorder is a small flight recorder format, with some mistakes in it to find.
package recorder

import "errors"

var (
	ErrShort   = errors.New("the record is cut short")
	ErrMagic   = errors.New("this isn't a frame")
	ErrTooMany = errors.New("too many samples")
)

// Writer packs bits, most significant first.
type Writer struct {
	buf  []byte
	used int
}

func (w *Writer) Bits(value uint64, n int) {
	for bit := n - 1; bit >= 0; bit-- {
		if w.used%8 == 0 {
			w.buf = append(w.buf, 0)
		}
		w.buf[w.used/8] |= byte(value>>bit&1) << (7 - w.used%8)
		w.used++
	}
}

func (w *Writer) U8(value uint8)     { w.Bits(uint64(value), 8) }
func (w *Writer) U16(value uint16)   { w.Bits(uint64(value), 16) }
func (w *Writer) U16LE(value uint16) { w.U16(value<<8 | value>>8) }
func (w *Writer) U32(value uint32)   { w.Bits(uint64(value), 32) }

func (w *Writer) Raw(data []byte) {
	for _, b := range data {
		w.U8(b)
	}
}

// Reader gives zeros once it has run out of bits, and keeps the error.
type Reader struct {
	buf  []byte
	used int
	err  error
}

func (r *Reader) Bits(n int) (value uint64) {
	if r.used+n > 8*len(r.buf) {
		r.err = ErrShort
		return 0
	}
	for range n {
		value = value<<1 | uint64(r.buf[r.used/8]>>(7-r.used%8)&1)
		r.used++
	}
	return value
}

func (r *Reader) U8() uint8   { return uint8(r.Bits(8)) }
func (r *Reader) U16() uint16 { return uint16(r.Bits(16)) }
func (r *Reader) U32() uint32 { return uint32(r.Bits(32)) }

func (r *Reader) Raw(n int) []byte {
	data := make([]byte, n)
	for i := range data {
		data[i] = r.U8()
	}
	return data
}
