group K-5, 6-8
allergen milk

ingredient rice
  allergens none
  measure 1 cup = 200 g

ingredient onion
  allergens none
  trim-yield 80%

ingredient butter
  allergens milk

recipe fried onion
  use 400 g onion; diced
  use 100 g butter
  cooking-yield 80%

dish Pilaf
  use 8 cup rice
  use 400 g fried onion
  step Steam for 20 minutes.
  cooking-yield 5 kg
  serve K-5 = 100 g
  serve 6-8 = 150 g
