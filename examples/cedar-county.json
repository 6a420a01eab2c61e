{
  "cap": 22.5,
  "unit": 0.001,
  "areas": [
    {"name": "Millbrook", "value": 412500000},
    {"name": "Millbrook Flats", "value": 96200000},
    {"name": "Ashford", "value": 238750000},
    {"name": "North Farms", "value": 154300000},
    {"name": "Lakeshore", "value": 187900000}
  ],
  "districts": [
    {"name": "Library", "request": 610000, "areas": ["Millbrook", "Millbrook Flats", "Ashford", "Lakeshore"]},
    {"name": "Valley Fire", "request": 835000, "areas": ["Millbrook Flats", "North Farms", "Lakeshore"]},
    {"name": "Town of Millbrook", "request": 2450000, "areas": ["Millbrook", "Millbrook Flats"]},
    {"name": "Town of Ashford", "request": 980000, "areas": ["Ashford"]},
    {"name": "East Schools", "request": 4690000, "areas": ["Ashford", "Lakeshore"]},
    {"name": "West Schools", "request": 8150000, "areas": ["Millbrook", "Millbrook Flats", "North Farms"]},
    {"name": "County", "request": 4300000, "areas": ["Millbrook", "Millbrook Flats", "Ashford", "North Farms", "Lakeshore"]}
  ],
  "homes": [
    {"name": "Bungalow", "value": 187450, "area": "Millbrook Flats"},
    {"name": "Main Street house", "value": 265000, "area": "Millbrook"},
    {"name": "Farmhouse", "value": 312800, "area": "North Farms"},
    {"name": "Lake cabin", "value": 143333, "area": "Lakeshore"}
  ]
}
