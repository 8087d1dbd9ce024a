# What the kitchen buys, who it serves, how it measures and the diets that it offers.
group K-5, 6-8
allergen milk, egg, wheat, soy, fish, shellfish, peanuts, tree nuts, sesame

unit cup = 240 ml
unit tbsp = 1/16 cup
unit tsp = 1/3 tbsp

ingredient butter
  allergens milk

ingredient chicken thigh
  allergens none
  trim-yield 70%

ingredient flour
  allergens wheat
  measure 1 cup = 125 g

ingredient margarine
  allergens soy

ingredient milk
  allergens milk
  measure 1 l = 1030 g

ingredient onion
  allergens none
  trim-yield 88%
  measure 1 each = 150 g

ingredient rice drink
  allergens none
  measure 1 cup = 245 g

ingredient Worcestershire sauce
  allergens fish
  measure 1 tbsp = 17 g

diet milk-free
  without milk
  swap butter = margarine
  swap milk = rice drink
