// A small grid that the tests share.
import ./catalogs { Catalog, Row }
import ./sites { Sites }

pub const rules_json = `
  {
    "CERN": {
      "ignored_parameters": ["svcClass"],
      "rules": [
        {"prefix": "root://eos.example//eos/", "folder": "/eos"},
        {"prefix": "davs://eos.example:8444/dav/", "folder": "/eos"},
        {"prefix": "srm://srm.example/srm/v2?SFN=/eos/", "folder": "/eos"}
      ]
    },
    "DESY": {"rules": [{"prefix": "root://desy.example//store/", "folder": "/pnfs"}]},
    "RAL": {"rules": [{"prefix": "gsiftp://ral.example/", "folder": "/ceph"}]}
  }
  `

// Each line is a name, a site and an address, with spaces between them.
pub fn catalog_of(lines: [Text]) -> Catalog {
  var catalog = Catalog.new(), rows = List<Row>()
  for index, line in lines { rows.push(Row.parse(index + 1, line.replace(" ", "\t"))) }
  catalog.add_rows(rows, Sites.parse(rules_json))
  catalog
}
