.note { fill: white; font-size: 20px; font-weight: 600; letter-spacing: -0.5px; text-anchor: middle }
