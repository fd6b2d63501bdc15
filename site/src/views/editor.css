.editor { flex: 1; min-height: 0; padding: 0.5rem; overflow: auto; --code-min-height: 12rem }
