/eos/run4.root
/eos/scratch.tmp
