+--------------------------------------------+
| CUT    C1041         STYLE TEE             |
| BUNDLE 00001         SIZE  M               |
| STACK  01            PART  01 FRONT        |
| ROLL   R-100         SHADE A               |
| LAYERS 001-012       QTY   012             |
| NOTE                                       |
+--------------------------------- CHECK 13 -+
+--------------------------------------------+
| CUT    C1041         STYLE TEE             |
| BUNDLE 00001         SIZE  M               |
| STACK  01            PART  02 BACK         |
| ROLL   R-100         SHADE A               |
| LAYERS 001-012       QTY   012             |
| NOTE                                       |
+--------------------------------- CHECK 15 -+
+--------------------------------------------+
| CUT    C1041         STYLE TEE             |
| BUNDLE 00002         SIZE  M               |
| STACK  01            PART  01 FRONT        |
| ROLL   R-100         SHADE A               |
| LAYERS 013-014       QTY   002             |
| NOTE                                       |
+--------------------------------- CHECK 61 -+
+--------------------------------------------+
| CUT    C1041         STYLE TEE             |
| BUNDLE 00002         SIZE  M               |
| STACK  01            PART  02 BACK         |
| ROLL   R-100         SHADE A               |
| LAYERS 013-014       QTY   002             |
| NOTE                                       |
+--------------------------------- CHECK 63 -+
