.comparison { font-size: 0.92rem }
