+-------+
|       |
|   +-------+
|   |   |   |
+-------+   |
    |       |
    +-------+
