{
  "awards": [
    {
      "name": "Tohu Paetahi",
      "amount": 30000,
      "service_days": 1095,
      "starts": "2024-01-29",
      "deadline": "2028-01-28"
    },
    {
      "name": "Rumaki",
      "amount": 8000,
      "service_days": 365,
      "starts": "2024-01-29",
      "deadline": "2029-01-28"
    }
  ],
  "history": {
    "qualifying": ["kura_kaupapa", "kura_a_iwi", "wharekura"],
    "jobs": [
      {
        "school": "Harbour College",
        "kind": "bilingual_unit",
        "from": "2024-01-29",
        "to": "2025-01-27",
        "accepted": "2026-11-02"
      },
      { "school": "Te Kura o Awanui", "kind": "kura_kaupapa", "from": "2025-01-28", "to": "2026-06-30" },
      { "school": "Te Kura o Awanui", "kind": "kura_kaupapa", "from": "2026-07-01", "percent": 60 }
    ],
    "leave": [{ "from": "2026-01-01", "to": "2026-06-30", "approved": "2025-11-20" }]
  }
}
