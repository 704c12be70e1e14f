.advice:empty { display: none }
summary .eyebrow { display: block }
