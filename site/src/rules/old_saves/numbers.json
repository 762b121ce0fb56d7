{
  "name": "Numbered Inn",
  "plan": {
    "network": {"zones": [["printer", "office"], ["office_pc", "office"]], "services": []},
    "separations": [{"from": "printer", "to": "phones"}],
    "numbers": [
      {"vlan": [{"shared": "office"}, 1]},
      {"vlan": [{"own": "phones"}, 4094]},
      {"subnet": [{"shared": "office"}, "10.0.20.0/24"]},
      {"subnet": [{"own": "phones"}, "192.168.7.0/30"]},
      {"addresses": ["printer", ["10.0.20.5"]]},
      {"addresses": ["office_pc", ["10.0.20.10-10.0.20.19"]]},
      {"addresses": ["phones", ["192.168.7.1"]]},
      {"addresses": ["it_support", ["198.51.100.7"]]},
      {"addresses": ["card_processor", ["203.0.113.0/26", "203.0.113.200", "192.0.2.16-192.0.2.31"]]}
    ]
  }
}
