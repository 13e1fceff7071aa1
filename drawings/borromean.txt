+-----------+
|           |
|       +---|-------+
|       |   |       |
|   +---|-------+   |
|   |   |   |   |   |
+---|-------+   |   |
    |   |       |   |
    |   +-----------+
    |           |
    +-----------+
