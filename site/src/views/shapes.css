.handwriting { fill: none; stroke-width: 3; stroke-linecap: round; stroke-linejoin: round }
