# A two-speed gearbox in low gear. The high gear spins freely on its shaft.
            |       |
motor  -----12------24-------------
            |       |
            |       |
output -----36-----(24)-----15-----
            |       |       :
                            :
wheel  ---------------------22-----
