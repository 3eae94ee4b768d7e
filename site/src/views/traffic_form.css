.switch { margin: 0.8rem 0 0; font-size: 0.85rem }
