+--+--+--+--+--+--+--+--+--+--+--+--+--+--+--+--+--+--+--+--+--+--+--+--+--+--+--+--+--+--+
|  |  |  |     |           |  |        |     |  |     |  |  |     |     |  |  |     |     |
+  +  +  +  +--+--+--+  +--+  +--+--+  +  +  +  +  +--+  +  +--+  +  +  +  +  +  +  +  +  +
|     |  |  |  |     |  |  |              |     |  |              |  |  |        |     |  |
+  +--+  +  +  +  +--+  +  +--+  +--+--+--+  +--+  +  +  +--+  +--+  +  +  +--+--+  +--+  +
|        |        |     |  |  |     |              |  |  |  |     |  |  |     |  |     |  |
+  +  +--+--+--+  +  +  +  +  +  +--+--+--+--+  +--+  +--+  +--+--+  +--+  +  +  +  +--+  +
|  |     |  |     |  |           |        |        |        |  |           |     |  |     |
+  +--+  +  +  +--+  +  +--+  +--+--+--+  +--+--+--+  +  +--+  +  +--+--+  +--+--+--+--+  +
|  |  |     |        |     |  |                    |  |              |     |        |     |
+  +  +--+  +  +--+--+  +--+  +--+--+--+--+  +--+  +  +--+  +--+  +--+--+--+--+--+  +--+--+
|  |     |  |  |     |     |     |     |        |     |  |  |  |  |  |     |  |     |     |
+  +--+  +  +--+  +--+  +--+  +  +  +  +  +--+  +--+  +  +  +  +  +  +  +--+  +--+  +  +--+
|  |  |     |     |        |  |  |  |  |  |     |     |     |              |        |  |  |
+  +  +  +--+  +  +--+  +--+--+  +  +  +--+--+  +--+  +--+  +  +--+  +--+  +--+  +--+  +  +
|  |        |  |  |  |  |        |  |     |     |     |     |  |  |  |              |     |
+--+  +  +  +  +--+  +--+  +--+--+--+--+  +  +--+  +--+  +  +--+  +--+--+--+--+--+  +  +  +
|  |  |  |  |              |  |  |           |     |  |  |     |  |              |     |  |
+  +  +--+  +  +--+--+  +--+  +  +  +--+--+  +  +  +  +--+--+  +  +  +--+  +  +--+--+  +  +
|     |  |  |  |     |  |     |     |     |  |  |     |  |  |     |  |     |  |        |  |
+--+--+  +  +  +--+  +  +--+  +--+  +  +--+  +--+--+--+  +  +  +  +--+  +--+  +--+--+--+--+
|           |     |     |           |        |           |     |     |  |        |        |
+  +--+  +--+  +--+  +--+--+--+  +--+  +--+  +  +  +--+  +  +--+--+--+  +--+  +  +  +--+  +
|  |     |  |  |                    |  |     |  |  |     |        |  |  |  |  |  |  |  |  |
+  +--+  +  +--+--+  +--+--+--+--+--+--+--+--+--+  +--+  +--+  +--+  +  +  +--+  +  +  +--+
|     |  |     |     |  |     |              |        |     |  |  |           |  |        |
+  +--+  +  +--+  +  +  +  +  +  +--+--+  +--+  +--+--+--+  +  +  +  +--+--+  +  +--+  +  +
|  |  |  |  |  |  |     |  |     |        |        |              |     |  |  |        |  |
+  +  +  +  +  +--+  +  +  +--+  +  +--+  +--+--+  +  +  +  +--+--+  +  +  +--+--+  +--+--+
|     |           |  |  |  |  |  |  |        |  |  |  |  |     |     |  |  |     |        |
+  +  +  +--+--+--+--+--+  +  +  +  +--+--+  +  +  +  +--+--+  +--+--+  +  +--+  +--+  +  +
|  |  |        |  |           |  |     |     |  |  |     |                    |     |  |  |
+  +--+  +--+--+  +--+  +--+--+--+--+--+--+  +  +  +--+--+--+  +  +--+  +  +  +--+  +--+  +
|  |  |     |     |     |              |  |     |  |  |  |  |  |  |  |  |  |  |        |  |
+--+  +--+  +--+  +--+--+  +--+--+  +--+  +--+  +  +  +  +  +  +--+  +--+--+  +  +--+  +  +
|  |        |     |  |           |     |     |        |        |     |        |  |  |  |  |
+  +  +--+--+  +  +  +--+--+--+  +--+  +  +--+  +--+--+--+  +--+--+  +--+--+  +  +  +  +  +
|  |           |     |  |  |        |     |        |        |     |           |  |     |  |
+  +--+  +--+--+  +  +  +  +  +--+--+--+  +  +--+--+--+--+  +  +--+--+--+--+  +  +--+--+--+
|              |  |  |     |     |  |  |        |     |     |        |        |     |  |  |
+  +--+  +--+  +  +  +--+  +--+--+  +  +--+--+  +--+  +--+  +--+--+  +  +  +--+--+  +  +  +
|  |     |     |  |           |  |              |              |     |  |  |        |     |
+--+  +--+  +--+  +--+--+--+  +  +  +--+--+--+  +  +  +--+--+--+--+  +  +--+--+  +--+--+  +
|  |     |  |  |        |                 |  |  |  |  |     |  |  |                       |
+  +--+--+  +  +--+  +--+--+  +  +  +  +--+  +--+  +  +  +--+  +  +--+  +--+--+  +  +--+  +
|        |  |        |        |  |  |  |           |  |              |     |  |  |  |     |
+  +--+--+  +--+  +--+  +--+  +  +--+  +--+--+--+--+--+--+--+  +--+--+  +  +  +--+  +--+--+
|     |     |  |  |        |  |     |  |  |  |  |  |        |     |     |  |              |
+  +  +  +  +  +--+  +--+--+  +--+--+--+  +  +  +  +  +--+--+--+  +  +  +--+--+  +--+  +--+
|  |  |  |        |  |                             |  |     |     |  |     |  |  |  |     |
+  +  +  +--+  +  +--+--+--+--+  +--+--+  +  +  +--+  +--+  +  +  +  +--+--+  +  +  +  +--+
|  |        |  |  |              |     |  |  |     |  |     |  |           |     |        |
+  +  +--+--+--+  +  +  +--+  +--+--+  +  +--+--+  +  +  +  +  +--+  +--+  +--+--+  +--+--+
|  |  |        |  |  |  |     |  |              |  |     |     |     |     |  |           |
+--+  +  +  +--+--+  +--+--+--+  +--+  +  +--+--+  +  +--+--+--+  +--+  +--+  +  +--+--+--+
|     |  |  |              |  |     |  |     |     |     |     |     |        |           |
+--+  +--+  +  +--+--+  +--+  +  +--+--+--+--+--+  +--+  +--+  +  +  +  +--+  +--+  +--+  +
|     |  |        |  |     |  |     |  |        |  |           |  |  |     |  |  |     |  |
+--+  +  +--+--+--+  +--+  +  +  +--+  +--+  +--+--+--+  +  +--+--+  +--+  +  +  +  +  +--+
|                       |     |                          |     |     |     |  |     |     |
+--+--+--+--+--+--+--+--+--+--+--+--+--+--+--+--+--+--+--+--+--+--+--+--+--+--+--+--+--+--+
