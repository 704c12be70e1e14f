.advice:empty { display: none }
