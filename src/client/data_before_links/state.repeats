▄⌠-≤eO■q^©.5ПJ·p┌o╒╜$и▓d╞H╕ЕMу╝ос╛╕