# Enough Light for Today

A greenhouse panel for the terminal. So far it lists the beds in example/greenhouse.json.
