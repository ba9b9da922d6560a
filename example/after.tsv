run1	CERN	davs://eos.example:8444/dav/run1.root
run1	DESY	root://dcache.example//store/run1.root
run2	CERN	root://eos.example//eos//run2.root
run2	CERN	davs://eos.example:8444/dav/run2.root
run3	DESY	root://dcache.example/store/run3.root
run4	CERN	root://eos.example//eos/run4.root
