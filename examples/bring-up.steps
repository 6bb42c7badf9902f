# Bring up the fpga of board.chain.
expect cpu idcode part=0xba00
set fpga control enable=0
set fpga control divider=0xa5 mode=1
wait 200  # Let it settle.
set fpga control enable=1
expect fpga control 0xa53
