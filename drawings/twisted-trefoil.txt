+-------+   +---+
|       |   |   |
|   +---|-------+
|   |   |   |
|   |   +---|---+
|   |       |   |
+---|-------+   |
    |           |
    +-----------+
