# settle

Scrambles a network, runs your local rules on it, and reports whether it rights itself.
