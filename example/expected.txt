EncodeFrame and DecodeFrame: DIFFER

Version 1: the layouts match, and their length varies
   bit  writer                 size    line         |  bit  reader                 size    line
     0  = 0xfd01               16 big  frame.go:21  |    0  = 0xfd01               16 big  frame.go:38
    16  <version> = 1          4 big   frame.go:22  |   16  <version> = 1          4 big   frame.go:41
    20  Time                   32 big  frame.go:23  |   20  Time                   32 big  frame.go:41
    52  len(Samples)           8       frame.go:28  |   52  len(Samples)           8       frame.go:46
    60  repeat len(Samples) {          frame.go:29  |   60  repeat len(Samples) {          frame.go:47
          Samples[i].Channel   4 big   frame.go:30  |         Samples[i].Channel   4 big   frame.go:48
          Samples[i].Value     12 big  frame.go:31  |         Samples[i].Value     12 big  frame.go:49
        }                                           |       }

Version 2: the first difference is at bit 52: swapped
   bit  writer                 size    line         |  bit  reader                 size    line
     0  = 0xfd01               16 big  frame.go:21  |    0  = 0xfd01               16 big  frame.go:38
    16  <version> = 2          4 big   frame.go:22  |   16  <version> = 2          4 big   frame.go:41
    20  Time                   32 big  frame.go:23  |   20  Time                   32 big  frame.go:41
>   52  Pitch [v2]             16 big  frame.go:25  |   52  Roll [v2]              16 big  frame.go:43  swapped
!   68  Roll [v2]              16 big  frame.go:26  |   68  Pitch [v2]             16 big  frame.go:44  swapped
    84  len(Samples)           8       frame.go:28  |   84  len(Samples)           8       frame.go:46
    92  repeat len(Samples) {          frame.go:29  |   92  repeat len(Samples) {          frame.go:47
          Samples[i].Channel   4 big   frame.go:30  |         Samples[i].Channel   4 big   frame.go:48
          Samples[i].Value     12 big  frame.go:31  |         Samples[i].Value     12 big  frame.go:49
        }                                           |       }

Flight.Marshal and Flight.Unmarshal: agree

Version 1: the layouts match, and their length varies
   bit  writer     size           line          |  bit  reader     size           line
     0  Number     16 big         others.go:12  |    0  Number     16 big         others.go:20
    16  len(Tail)  8              others.go:13  |   16  len(Tail)  8              others.go:21
    24  Tail       8 * len(Tail)  others.go:14  |   24  Tail       8 * len(Tail)  others.go:21

EncodeEngine and DecodeEngine: DIFFER

Version 1: the first difference is at bit 0: different byte order
   bit  writer  size       line          |  bit  reader  size    line
>    0  Speed   16 little  others.go:34  |    0  Speed   16 big  others.go:41  different byte order
!   16  Fuel    32 big     others.go:35  |   16  Fuel    16 big  others.go:41  different size
!   48  Oil     8          others.go:36  |                                     missing in the reader
    56  Heat    16 big     others.go:37  |   32  Heat    16 big  others.go:41

EncodeEvent and DecodeEvent: CAN'T TELL

Version 1: can't tell what happens at bit 8
   bit  writer  size  line          |  bit  reader  size  line
     0  Code    8     others.go:51  |    0  Code    8     others.go:58
>    8  ?             others.go:52  |    8  ?             others.go:58  not interpreted
        Detail  8     others.go:53  |       Detail  8     others.go:59
   others.go:52, in the writer: this branch depends on something other than the version
   others.go:58, in the reader: this branch depends on something other than the version
