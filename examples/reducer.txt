# Two stages of reduction.
           |
motor  ----12------------
           |
           |
           |      |
middle ----36-----14-----
           |      |
           |      |
                  |
wheel  -----------40-----
                  |
                  |
