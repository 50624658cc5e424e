time { width: 5rem; font-weight: 600 }
strong { font-weight: 500; overflow-wrap: anywhere }
