expect [150.0, 147.0, 99.6, 39.14, 9.96, 9.94, 4.0, 1.0, 0.996, 0.0996, 0.04096, 0.001].map(
  two_digits
).join(" ") == "150 150 100 39 10 9.9 4.0 1.0 1.0 0.10 0.041 0.0010"

expect [12.0, 45.01, 119.5, 120.0, 120.1, 7199.0, 7200.0, 7200.1].map(rounded_up).join(", ")
  == "12 seconds, 46 seconds, 120 seconds, 2 minutes, 3 minutes, 120 minutes, 2 hours, 3 hours"
