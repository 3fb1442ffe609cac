h2 { outline: none; overflow-wrap: anywhere }
