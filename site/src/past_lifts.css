.past-lift p { margin-block: 0.5rem; overflow-wrap: anywhere }
