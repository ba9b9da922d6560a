// A small grid that the tests share.

pub const rules_json = `
  {
    "CERN": {
      "ignored_parameters": ["svcClass"],
      "rules": [
        {"prefix": "root://eos.example//eos/", "folder": "/eos"},
        {"prefix": "davs://eos.example:8444/dav/", "folder": "/eos"},
        {"prefix": "srm://srm.example/srm/v2?SFN=/eos/", "folder": "/eos"}
      ]
    },
    "DESY": {"rules": [{"prefix": "root://desy.example//store/", "folder": "/pnfs"}]},
    "RAL": {"rules": [{"prefix": "gsiftp://ral.example/", "folder": "/ceph"}]}
  }
  `
