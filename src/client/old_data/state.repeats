φή
"†nΜ§§|
U©ΰ01ρ±/ς5wΌΫJ{φά<Y¬