.paper { flex: 1; overflow-wrap: anywhere }
label input[inputmode] { width: 6rem }
