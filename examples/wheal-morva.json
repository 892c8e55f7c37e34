{
  "name": "Wheal Morva deepening",
  "floor": {
    "level": 140,
    "outline": [[198400, 56350], [198520, 56330], [198600, 56380], [198580, 56450], [198460, 56460], [198390, 56410]]
  },
  "wall": {"step_height": 12, "slope_degrees": 45, "ledge_width": 7},
  "road": {"width": 18, "one_in": 12},
  "boundary": {
    "margin": 30,
    "outline": [[198140, 56130], [198560, 56070], [198900, 56190], [198743, 56400], [198910, 56640], [198520, 56750], [198130, 56690], [198070, 56420]]
  },
  "ground": {
    "south_west": [198000, 56000],
    "spacing": 50,
    "levels": [
      [222.0, 225.5, 229.3, 232.9, 235.5, 236.4, 235.4, 232.6, 228.6, 224.0, 219.5, 215.8, 213.0, 211.4, 210.7, 210.9, 211.4, 211.7, 211.3, 210.2, 208.6],
      [222.6, 226.8, 231.5, 235.9, 239.1, 240.3, 239.2, 235.9, 231.1, 225.7, 220.4, 216.1, 212.9, 211.2, 210.8, 211.5, 212.7, 213.5, 213.1, 211.6, 209.3],
      [222.6, 227.4, 232.6, 237.5, 241.1, 242.5, 241.3, 237.7, 232.4, 226.4, 220.7, 215.9, 212.5, 210.8, 210.7, 212.0, 213.8, 215.0, 214.7, 212.8, 209.8],
      [221.8, 226.7, 232.0, 237.1, 240.7, 242.2, 241.0, 237.3, 231.9, 225.8, 219.9, 215.0, 211.6, 210.0, 210.1, 211.7, 213.8, 215.2, 214.9, 212.8, 209.6],
      [220.1, 224.6, 229.7, 234.4, 237.9, 239.2, 238.1, 234.6, 229.5, 223.6, 218.0, 213.4, 210.2, 208.6, 208.7, 210.2, 212.2, 213.5, 213.2, 211.2, 208.1],
      [217.6, 221.5, 225.9, 230.0, 232.9, 234.1, 233.0, 229.9, 225.4, 220.2, 215.3, 211.2, 208.3, 206.8, 206.7, 207.8, 209.2, 210.2, 209.9, 208.2, 205.6],
      [214.7, 217.7, 221.2, 224.4, 226.7, 227.5, 226.6, 224.0, 220.3, 216.1, 212.0, 208.6, 206.2, 204.8, 204.4, 204.9, 205.7, 206.2, 205.8, 204.5, 202.6],
      [211.6, 213.8, 216.2, 218.5, 220.1, 220.7, 219.9, 217.8, 215.0, 211.7, 208.6, 206.0, 204.0, 202.7, 202.2, 202.2, 202.4, 202.5, 202.0, 201.0, 199.5],
      [208.7, 210.1, 211.7, 213.1, 214.1, 214.3, 213.6, 212.1, 210.0, 207.7, 205.4, 203.4, 201.9, 200.9, 200.2, 199.9, 199.7, 199.4, 198.8, 197.7, 196.2],
      [206.2, 206.9, 207.8, 208.5, 209.0, 209.0, 208.4, 207.3, 205.8, 204.2, 202.6, 201.2, 200.1, 199.2, 198.6, 198.1, 197.5, 196.8, 195.7, 194.1, 192.1],
      [204.0, 204.3, 204.6, 204.9, 205.0, 204.9, 204.4, 203.6, 202.5, 201.4, 200.3, 199.3, 198.4, 197.7, 196.9, 196.1, 195.1, 193.7, 191.9, 189.6, 187.2],
      [202.3, 202.2, 202.2, 202.2, 202.1, 201.8, 201.4, 200.7, 200.0, 199.2, 198.4, 197.6, 196.8, 195.9, 194.9, 193.5, 191.7, 189.6, 187.2, 184.9, 183.1],
      [200.8, 200.6, 200.4, 200.1, 199.9, 199.5, 199.1, 198.6, 198.0, 197.3, 196.6, 195.8, 194.8, 193.4, 191.7, 189.6, 187.2, 184.9, 183.0, 181.8, 181.7],
      [199.5, 199.2, 198.9, 198.5, 198.2, 197.8, 197.4, 196.9, 196.3, 195.5, 194.6, 193.3, 191.7, 189.6, 187.3, 184.9, 182.9, 181.6, 181.2, 181.8, 183.1],
      [198.3, 197.9, 197.5, 197.2, 196.8, 196.4, 195.8, 195.2, 194.4, 193.2, 191.6, 189.7, 187.3, 185.0, 182.9, 181.4, 180.9, 181.3, 182.4, 184.0, 185.5],
      [197.1, 196.7, 196.3, 195.9, 195.4, 194.8, 194.1, 193.0, 191.5, 189.7, 187.4, 185.0, 182.8, 181.2, 180.5, 180.8, 181.8, 183.3, 184.9, 186.2, 187.1],
      [196.0, 195.6, 195.1, 194.5, 193.8, 192.8, 191.4, 189.6, 187.4, 185.1, 182.8, 181.1, 180.2, 180.3, 181.2, 182.6, 184.2, 185.6, 186.6, 187.2, 187.4]
    ]
  }
}
