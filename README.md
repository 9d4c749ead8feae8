# Peace in the Fish Tank

An aquarium for the terminal, in which all the trouble is social.
