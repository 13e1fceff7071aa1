+-+ +-+ +-+ +-+ +-+ +-+
| | | | | | | | | | | |
+---|---|---|---|---|-+
  | | | | | | | | | |
+-|---|---|---|---|---+
| | | | | | | | | | | |
+---|---|---|---|---|-+
  | | | | | | | | | |
+-|---|---|---|---|---+
| | | | | | | | | | | |
+---|---|---|---|---|-+
  | | | | | | | | | |
+-|---|---|---|---|---+
| | | | | | | | | | | |
+---|---|---|---|---|-+
  | | | | | | | | | |
+-|---|---|---|---|---+
| | | | | | | | | | | |
+---|---|---|---|---|-+
  | | | | | | | | | |
+-|---|---|---|---|---+
| | | | | | | | | | | |
+-+ +-+ +-+ +-+ +-+ +-+
