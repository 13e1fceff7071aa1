+-------+
|       |
|   +---|-------+
|   |   |       |
+---|-------+   |
    |   |   |   |
    |   +-------+
    |       |
    +-------+
