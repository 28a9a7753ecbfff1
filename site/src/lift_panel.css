.under-way { margin-block: 1rem }
.outstanding { margin: 0.25rem 0 0; overflow-wrap: anywhere }
