{"type": "FeatureCollection", "features": [
  {"type": "Feature", "properties": {"district": "Multan"}, "geometry": {"type": "Polygon", "coordinates": [[[71.7, 30.0], [71.72, 30.0], [71.72, 30.02], [71.7, 30.02], [71.7, 30.0]]]}},
  {"type": "Feature", "properties": {"district": "Multan", "village": "Alipur"}, "geometry": {"type": "Polygon", "coordinates": [[[71.7, 30.0], [71.72, 30.0], [71.72, 30.02], [71.7, 30.02], [71.7, 30.0]]]}},
  {"type": "Feature", "properties": {"district": "Vehari"}, "geometry": {"type": "Polygon", "coordinates": [[[71.72, 30.0], [71.76, 30.0], [71.76, 30.02], [71.72, 30.02], [71.72, 30.0]]]}},
  {"type": "Feature", "properties": {"district": "Vehari", "village": "Basti Nau"}, "geometry": {"type": "Polygon", "coordinates": [[[71.72, 30.0], [71.74, 30.0], [71.74, 30.02], [71.72, 30.02], [71.72, 30.0]]]}},
  {"type": "Feature", "properties": {"district": "Vehari", "village": "Chak 9"}, "geometry": {"type": "Polygon", "coordinates": [[[71.74, 30.0], [71.76, 30.0], [71.76, 30.02], [71.74, 30.02], [71.74, 30.0]]]}}
]}
