run1	CERN	root://eos.example//eos/run1.root
run1	DESY	srm://dcache.example:8443/srm/managerv2?SFN=/pnfs/run1.root
run2	CERN	root://eos.example:1094//eos/run2.root?svcClass=t0
run2	CERN	davs://eos.example:8444/dav/run2.root
run3	DESY	root://dcache.example/store/run3.root
