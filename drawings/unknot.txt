+-------+
|       |
|       |
+-------+
