{
  "name": "Square pit",
  "floor": {"level": 70, "outline": [[-40, -40], [40, -40], [40, 40], [-40, 40]]},
  "wall": {"step_height": 10, "slope_degrees": 45, "ledge_width": 5},
  "road": {"width": 12, "one_in": 10},
  "boundary": {"margin": 20, "outline": [[-150, -150], [150, -150], [150, 150], [-150, 150]]},
  "ground": {"south_west": [-200, -200], "spacing": 400, "levels": [[115, 105], [100, 95]]}
}
