canvas { width: 38px; height: 38px; flex: none }
