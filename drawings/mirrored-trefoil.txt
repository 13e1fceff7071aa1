        +-------+
        |       |
    +---|---+   |
    |   |   |   |
+---|---+   |   |
|   |       |   |
|   +-------|---+
|           |
+-----------+
