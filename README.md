# shutdown
A Stet package that drains a program's services in the right order before the program is killed.
