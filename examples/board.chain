# A board with three chips. The first is the nearest to TDO, and the last is the nearest to TDI.

device cpu ir 4
  register idcode length 32 opcode 0xe
    id 0x4ba00477 mask 0x0fffffff  # Any version will do.
    field version 31:28
    field part 27:12
    field maker 11:1
  register debug length 35 opcode 0xa

device flash ir 3 bypass

device fpga ir 6
  register idcode length 32 opcode 0x09
    id 0x0362d093
  register control length 12 opcode 0x02
    field divider 11:4
    field mode 3:1
    field enable 0
  register key length 128 opcode 0x03
