{
  "name": "town-0600",
  "sections": [
    {"id": "north-bus"},
    {"id": "high-st"},
    {"id": "market"},
    {"id": "farm-spur", "phases": "B"},
    {"id": "quarry"},
    {"id": "south-bus"},
    {"id": "harbour"},
    {"id": "pier"}
  ],
  "sources": [
    {"id": "north", "section": "north-bus"},
    {"id": "south", "section": "south-bus"}
  ],
  "switches": [
    {"id": "N1", "from": "north-bus", "to": "high-st", "position": "closed"},
    {"id": "N2", "from": "high-st", "to": "market", "position": "closed"},
    {"id": "F1", "from": "high-st", "to": "farm-spur", "position": "closed"},
    {"id": "Q1", "from": "market", "to": "quarry", "position": "unknown"},
    {"id": "S1", "from": "south-bus", "to": "harbour", "position": "closed"},
    {"id": "TIE", "from": "market", "to": "harbour", "position": "open"}
  ],
  "joints": [
    {"from": "harbour", "to": "pier"}
  ],
  "customers": [
    {"id": "bakery", "section": "high-st", "phases": "ABC"},
    {"id": "flat", "section": "market", "phases": "A"},
    {"id": "farm", "section": "farm-spur", "phases": "B"},
    {"id": "crusher", "section": "quarry", "phases": "ABC"},
    {"id": "clinic", "section": "market", "phases": "A"},
    {"id": "clinic", "section": "high-st", "phases": "BC"},
    {"id": "ice-house", "section": "pier", "phases": "ABC"}
  ]
}
