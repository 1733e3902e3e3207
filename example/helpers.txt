versions 1 2
version-in Frame.Version

write Writer.Bits   arg2 big
write Writer.U8     8
write Writer.U16    16 big
write Writer.U16LE  16 little
write Writer.U32    32 big
write Writer.Raw    bytes

read  Reader.Bits   arg1 big
read  Reader.U8     8
read  Reader.U16    16 big
read  Reader.U32    32 big
read  Reader.Raw    arg1*8

pair  EncodeFrame     DecodeFrame
pair  Flight.Marshal  Flight.Unmarshal  1
pair  EncodeEngine    DecodeEngine      1
pair  EncodeEvent     DecodeEvent       1
