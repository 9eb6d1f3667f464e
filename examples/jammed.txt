# A two-speed gearbox with both speeds engaged at once.
           |      |
motor  ----12-----24-----
           |      |
           |      |
wheel  ----36-----24-----
           |      |
