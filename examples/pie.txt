recipe white sauce
  use 250 g butter
  use 2 cup flour
  use 4 l milk
  use 1/2 tsp Worcestershire sauce
  step Whisk the milk into the roux, and simmer.
  cooking-yield 90%
  measure 4 l = batch

recipe filling
  use 7 kg chicken thigh
  use-untrimmed 10 each onion; diced
  use 3 l white sauce
  cooking-yield 9.5 kg

dish Chicken pie
  use 4 kg filling
  use 1 kg flour
  use 1 lb butter
  step Bake at 200 °C for 40 minutes.
  cooking-yield 92%
  measure 36 slice = batch
  serve K-5 = 1 slice
  serve 6-8 = 200 g
  offer milk-free
