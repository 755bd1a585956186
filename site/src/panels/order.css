.total { text-align: end }
