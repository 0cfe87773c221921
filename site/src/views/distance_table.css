textarea { height: 14rem; field-sizing: fixed; font-family: ui-monospace, monospace; white-space: pre; }
