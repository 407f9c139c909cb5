h2 + p { margin-top: -0.75rem }
b { display: block; width: max-content; max-width: min(14rem, 35vw); overflow-wrap: anywhere }
