versions 1 2
version-in Fix.Version
write Writer.U8  8
write Writer.U16 16 big
read  Reader.U8  8
read  Reader.U16 16 big
pair  Encode Decode
