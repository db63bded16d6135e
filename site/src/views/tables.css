.row-buttons { display: flex; flex: none; justify-content: end; }
