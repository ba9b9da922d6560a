{
  "CERN": {
    "ignored_parameters": ["svcClass"],
    "rules": [
      {"prefix": "root://eos.example//eos/", "folder": "/eos"},
      {"prefix": "davs://eos.example:8444/dav/", "folder": "/eos"}
    ]
  },
  "DESY": {
    "rules": [
      {"prefix": "srm://dcache.example/pnfs/", "folder": "/pnfs"},
      {"prefix": "root://dcache.example//store/", "folder": "/pnfs"}
    ]
  }
}
