{
  "stages": ["warehouse", "cache", "export"],
  "fields": [
    {"column": "account", "formats": ["int64", "double", "%.0f"], "identifier": true},
    {"column": "balance", "formats": ["double", "float", "%.2f"], "comparisons": [">= 1000000"]}
  ],
  "offered": ["float", "double", "int64 exact", "decimal(11,2)"]
}
