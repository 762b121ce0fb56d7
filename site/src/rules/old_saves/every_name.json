{
  "name": "L'Étoile \"Annex\" ☆",
  "plan": {
    "network": {
      "zones": [
        ["guests", "guest"], ["screens", "guest"], ["printer", "own"], ["file_server", "office"],
        ["office_pc", "office"], ["front_desk", "office"], ["tablets", "staff"], ["till", "payments"],
        ["terminals", "payments"], ["cameras", "security"], ["recorder", "security"],
        ["locks", "building"], ["heating", "own"]
      ],
      "services": [
        {"name": "Calls", "needs": [
          {"from": "phones", "to": "phone_carrier", "protocol": "tcp", "port": 5061},
          {"from": "phone_carrier", "to": "phones", "protocol": "udp", "port": 5004}
        ]},
        {"name": "Support", "needs": [
          {"from": "heating_engineer", "to": "heating", "protocol": "udp", "port": 1},
          {"from": "it_support", "to": "office_pc", "protocol": "tcp", "port": 65535}
        ]},
        {"name": "Support", "needs": [
          {"from": "internet", "to": "recorder", "protocol": "tcp", "port": 22}
        ]},
        {"name": "Réservations", "needs": [
          {"from": "front_desk", "to": "bookings", "protocol": "tcp", "port": 443},
          {"from": "printer", "to": "cloud_office", "protocol": "tcp", "port": 587}
        ]}
      ]
    },
    "separations": [
      {"from": "guests", "to": "terminals"},
      {"from": "heating_engineer", "to": "printer"},
      {"from": "card_processor", "to": "front_desk"},
      {"from": "camera_vendor", "to": "cameras"},
      {"from": "it_support", "to": "bookings"}
    ]
  }
}
