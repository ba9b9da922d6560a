/pnfs/run1.root
/pnfs/run3.root
