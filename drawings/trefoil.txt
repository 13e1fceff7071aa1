+-------+
|       |
|   +---|---+
|   |   |   |
|   |   +---|---+
|   |       |   |
+---|-------+   |
    |           |
    +-----------+
